// What README.md shows and warns of.
import server/scenarios
import ../main { ask, ask_now, come_back_at, tender_with_charter, with_server }

test "the call in README.md is settled as it shows" with scenarios {
  with_server(() => {
    expect ask_now("ann", "NOTICE boreas/7 port 6h") == "OK expected"
    expect ask_now("ann", "CHARTER boreas/7 24h 24000 12000") == "OK expected"
    expect ask_now("ann", "ARRIVE boreas/7") == "OK waiting 1"
    come_back_at("01T18:00")
    expect ask_now("office", "RELEASE south") == "OK held boreas/7"
    come_back_at("01T19:00")
    expect ask_now("ann", "MOOR boreas/7") == "OK moored south"
    come_back_at("02T00:00")
    expect ask_now("ann", "STOP boreas/7 rain") == "OK moored south stopped rain"
    come_back_at("02T10:00")
    expect ask_now("ann", "RESUME boreas/7") == "OK moored south"
    come_back_at("03T08:00")
    expect ask_now("ann", "DONE boreas/7") == "OK moored south done"
    come_back_at("03T13:00")
    expect ask_now("ann", "SAIL boreas/7") == "OK sailed"
    expect ask_now("ann", "STATEMENT boreas/7") == """
      OK 11
      as_of 2027-03-03T13:00:00Z
      notice port 2027-03-01T09:00:00Z 2027-03-01T15:00:00Z
      anchorage 2027-03-01T09:00:00Z 2027-03-01T18:00:00Z 32400 10800
      shifting 2027-03-01T18:00:00Z 2027-03-01T19:00:00Z 3600 0
      alongside 2027-03-01T19:00:00Z 2027-03-03T13:00:00Z 151200 97200
      stoppage 2027-03-02T00:00:00Z 2027-03-02T10:00:00Z 36000 36000 rain
      done 2027-03-03T08:00:00Z
      laytime 108000
      allowed 86400
      expired 2027-03-03T02:00:00Z
      demurrage 21600 6000.00
      """
  })
}

test "the requests that README.md warns of are taken again once they've been undone"
    with scenarios {
  with_server(() => {
    tender_with_charter("aurora", "1h")
    (who, lines) = each(
      ("ann", "STOP aurora rain\nRESUME aurora\nSTOP aurora rain"),
      ("ann", "STOP aurora rain\nRESUME aurora\nSTOP aurora fog\nRESUME aurora"),
      ("ann", "AMEND aurora 2h 1 1\nAMEND aurora 3h 1 1\nAMEND aurora 2h 1 1"),
      ("office", "RELEASE north\nCLOSE north\nRELEASE north\nCLOSE north"),
    )
    expect ask(who, lines).lines().map(reply => reply.starts_with("OK"))
      == lines.lines().map(_ => true)
  })
}
