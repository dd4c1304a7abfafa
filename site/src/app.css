.console { max-width: 1500px; margin: 0 auto; padding: 0 20px 32px; background: none }

main { display: grid; grid-template-columns: minmax(0, 1fr) 360px; gap: 14px }

@media (max-width: 1100px) {
  .console { --plot-height: 120px; padding-inline: 10px }
  main { grid-template-columns: minmax(0, 1fr) }
}
