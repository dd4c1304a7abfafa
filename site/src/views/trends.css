.charts {
  --plot-height: 190px;
  display: grid;
  flex: 1;
  grid-template-columns: repeat(auto-fit, minmax(min(300px, 100%), 1fr));
  gap: 20px;
}
