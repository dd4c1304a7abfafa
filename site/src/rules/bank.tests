import ./cycle { Stage }
import ./readings { Flow }

fn with_flows(flows: [Flow; coil_count]) -> Readings {
  var readings = [Reading { flow: :still, air: -21_00, metal: -26_00, watts: 0 }; coil_count]
  for coil in coils { readings[coil].flow = flows[coil] }
  readings
}

const fed = Flow.refrigerant

test "six coils can supply two defrosts, but not a third" {
  var bank = Bank()
  readings = with_flows([fed; coil_count])
  bank.start_defrost(0, readings)
  bank.start_defrost(3, readings)
  expect bank.start_defrost(0, readings) fails Refusal.already_defrosting
  expect bank.start_defrost(5, readings) fails Refusal.short_of_gas
  expect bank.supply_for(5, readings) == Supply { cooling: 3, needed: 6 }
}

test "a draining coil neither needs gas nor makes any" {
  var bank = Bank()
  readings = with_flows([fed; coil_count])
  bank.start_defrost(0, readings)
  bank.end_melt(0)
  expect bank.supply_for(1, readings) == Supply { cooling: 4, needed: 2 }
}

test "a starved coil doesn't count as cooling" {
  expect Bank().refusal(0, with_flows([fed, fed, fed, :still, :still, :still])) is none
  expect Bank().refusal(0, with_flows([fed, fed, :still, :still, :still, :still])) == :short_of_gas
}

test "a leaking gas valve uses up two suppliers" {
  expect Bank().refusal(0, with_flows([fed, fed, fed, fed, fed, :hot_gas])) is none
  expect Bank().refusal(0, with_flows([fed, fed, fed, fed, :still, :hot_gas])) == :short_of_gas
}

test "a coil is returned into a defrost only if it has its suppliers, and otherwise drains" {
  (others, sequel, stage) = each<([Flow; 5], Sequel, Stage)>(
    ([fed, fed, :still, :still, :still], :defrost_started, :pumping_out),
    ([fed, :still, :still, :still, :still], :defrost_dropped, :draining),
    ([fed, fed, fed, fed, :hot_gas], :defrost_started, :pumping_out),
    ([fed, fed, fed, :still, :hot_gas], :defrost_dropped, :draining),
  )
  readings = with_flows([:still, others[0], others[1], others[2], others[3], others[4]])
  var bank = Bank()
  bank.isolate(0)
  expect bank.return_repaired(0, Alarm.no_gas, readings) == sequel
  expect bank.cycles[0].stage == stage
}

test "a coil that isn't isolated can't be returned into a defrost" {
  var bank = Bank()
  expect bank.return_repaired(0, Alarm.no_gas, with_flows([fed; coil_count])) == :no_defrost_owed
  expect bank == Bank()
}

test "a repair that clears any other alarm, or none, is owed no defrost" {
  alarm = each<Alarm?>(none, Alarm.starved, Alarm.leaking)
  var bank = Bank()
  bank.isolate(0)
  expect bank.return_repaired(0, alarm, with_flows([fed; coil_count])) == :no_defrost_owed
  expect bank.cycles[0].stage == :draining
}

test "each spare coil takes itself and two others out of the balance" {
  spare = [(6, 0), (5, 0), (2, 0), (5, 1), (4, 1), (0, 3)].map(
    ((supplying, drawing)) => Balance { supplying, drawing }.spare()
  )
  expect spare == [2, 1, 0, 1, 0, 0]
}
