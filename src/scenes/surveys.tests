// Entering a port call's readings.
import /src/main { with_server }
import ./helpers/replies { expect_refusal }
import ./helpers/requests { add_voyage, discharge, loading, set_up }

with main

test "surveys arrive in any order, and can be replaced or removed" {
  with_server(() => {
    (desk, surveyor) = set_up()
    calls = "/voyages/{add_voyage(desk)}/calls"
    expect surveyor.put("{calls}/2", discharge()).status() == 204
    expect surveyor.put("{calls}/1", loading()).status() == 204
    expect desk.put("{calls}/1", loading(ship: 999)).status() == 204
    expect surveyor.get("{calls}/1").body == loading(ship: 999)

    listed = surveyor.get(calls)
    expect listed.text_at("items.0.port") == "Sullom Voe"
      and listed.int_at("items.0.entered_by") == 2
    expect listed.text_at("items.1.kind") == "discharge"
      and listed.int_at("items.1.entered_by") == 3

    expect surveyor.delete("{calls}/2").status() == 204
    expect surveyor.get("{calls}/2").status() == 404
    expect surveyor.get(calls).int_at("items.size") == 1
  })
}

test "a survey that can't be right is refused as it's entered" {
  with_server(() => {
    (desk, surveyor) = set_up()
    calls = "/voyages/{add_voyage(desk)}/calls"
    for (body, code) in [
      (loading().replace("15.00", "45.01"), "outside_table"),
      (loading(ship: 0), "ship_moved_wrong_way"),
      (loading(shore: 0), "shore_moved_wrong_way"),
      (discharge(receiver: "Acne"), "unknown_receiver"),
    ] {
      expect_refusal(surveyor.put("{calls}/1", body), 422, code)
    }

    for body in [
      loading().replace(`"free_water_liters":0`, `"free_water_liters":1`),
      loading().replace(`"water_percent":0.000`, `"water_percent":100.001`),
      loading().replace("1000000", "1000000.5"),
      loading().replace("1000000", "-1"),
    ] {
      expect surveyor.put("{calls}/1", body).status() == 400
    }

    for number in [0, 51] {
      expect surveyor.put("{calls}/{number}", loading()).status() == 400
    }

    expect surveyor.put("/voyages/9/calls/1", loading()).status() == 404
    expect surveyor.get(calls).int_at("items.size") == 0
  })
}
