// What README.md says of a clock that jumps, and of the backup that cures it.
import server/scenarios { day, main_host, move_clock, send_sigterm, start }
import ./scene { Ids, grazier, plan, with_farm }

fn today(ids: Ids) -> Text { grazier().get("/paddocks/{ids.north}").text_at("today") }

test "a backup undoes an edit that was saved under a clock that's a year ahead" with scenarios {
  with_farm(rest_days: 10, ids => {
    // The server's data is all that's on this disk.
    send_sigterm()
    backup = main_host().edit_disk(disk => copy disk.files)
    start([])

    move_clock(day * 366)
    expect grazier().patch("/herds/{ids.cows}", `{"size":40}`).status() == 200
    move_clock(day * -366)
    expect today(ids) == "2028-03-01"

    send_sigterm()
    main_host().edit_disk(disk => { disk.files = backup })
    start([])
    expect today(ids) == "2027-03-01" and grazier().get("/herds/{ids.cows}").int_at("size") == 50
    expect plan(ids.cows, ids.north, 1, 3).status() == 201
  })
}

test "a clock that's ahead locks nothing unless an edit is saved" with scenarios {
  with_farm(rest_days: 10, ids => {
    move_clock(day * 366)
    expect today(ids) == "2028-03-01"
    expect plan(ids.cows, ids.north, 1, 3).text_at("error") == "in_the_past"
    move_clock(day * -366)
    expect plan(ids.cows, ids.north, 1, 3).status() == 201
  })
}

test "a clock that's set back reopens the days since the last edit, and no others" with scenarios {
  with_farm(rest_days: 10, ids => {
    move_clock(day)
    stay = "/stays/{plan(ids.cows, ids.north, 2, 4).text_at("id")}"
    move_clock(day * 8)
    expect grazier().get(stay).text_at("status") == "over"
    move_clock(day * -20)
    expect today(ids) == "2027-03-02" and grazier().delete(stay).status() == 204
  })
}
