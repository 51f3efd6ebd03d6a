// What README.md shows and warns of.
import server/scenarios { wait }
import ../main {
  ask, ask_now, come_back_at, expect_ending, heard, tender_with_charter, with_server,
}

test "the example in README.md runs as shown, however long it takes to type" with scenarios {
  pause = each(0s, 1m)
  with_server(() => {
    for (who, line, reply) in [
      ("ann", "NOTICE aurora/12 port 6h", "OK expected"),
      ("ann", "CHARTER aurora/12 24h 24000 12000", "OK expected"),
      ("ann", "ARRIVE aurora/12", "OK waiting 1"),
      ("ann", "WAIT aurora/12", ""),
      ("office", "RELEASE north", "OK held aurora/12"),
      ("ann", "MOOR aurora/12", "OK moored north"),
      ("ann", "STOP aurora/12 rain", "OK moored north stopped rain"),
      ("ann", "RESUME aurora/12", "OK moored north"),
      ("ann", "DONE aurora/12", "OK moored north done"),
      ("ann", "SAIL aurora/12", "OK sailed"),
    ] {
      wait(pause)
      expect ask(who, line) == reply
      if who == "office" { expect heard("ann") == "OK shifting north" }
    }

    expect_ending("aurora/12", ["laytime 0", "allowed 86400", "despatch 86400 12000.00"])
  })
}

test "the longer call in README.md is settled as it shows" with scenarios {
  with_server(() => {
    expect ask_now("ann", "NOTICE aurora/12 port 6h") == "OK expected"
    expect ask_now("ann", "CHARTER aurora/12 24h 24000 12000") == "OK expected"
    expect ask_now("ann", "ARRIVE aurora/12") == "OK waiting 1"
    come_back_at("01T18:00")
    expect ask_now("office", "RELEASE north") == "OK held aurora/12"
    come_back_at("01T19:00")
    expect ask_now("ann", "MOOR aurora/12") == "OK moored north"
    come_back_at("02T00:00")
    expect ask_now("ann", "STOP aurora/12 rain") == "OK moored north stopped rain"
    come_back_at("02T10:00")
    expect ask_now("ann", "RESUME aurora/12") == "OK moored north"
    come_back_at("03T08:00")
    expect ask_now("ann", "DONE aurora/12") == "OK moored north done"
    come_back_at("03T13:00")
    expect ask_now("ann", "SAIL aurora/12") == "OK sailed"
    expect ask_now("ann", "STATEMENT aurora/12") == """
      OK 11
      as_of 2027-03-03T13:00:00Z
      notice port 2027-03-01T09:00:00Z 2027-03-01T15:00:00Z
      anchorage 2027-03-01T09:00:00Z 2027-03-01T18:00:00Z 32400 10800
      shifting 2027-03-01T18:00:00Z 2027-03-01T19:00:00Z 3600 0
      alongside 2027-03-01T19:00:00Z 2027-03-03T13:00:00Z 151200 97200
      stoppage 2027-03-02T00:00:00Z 2027-03-02T10:00:00Z 36000 36000 rain
      done 2027-03-03T08:00:00Z
      laytime 108000
      allowed 86400
      expired 2027-03-03T02:00:00Z
      demurrage 21600 6000.00
      """
  })
}

test "the requests that README.md warns of are taken again once they've been undone"
    with scenarios {
  with_server(() => {
    tender_with_charter("aurora", "1h")
    (who, lines) = each(
      ("ann", "STOP aurora rain\nRESUME aurora\nSTOP aurora rain"),
      ("ann", "STOP aurora rain\nRESUME aurora\nSTOP aurora fog\nRESUME aurora"),
      ("ann", "AMEND aurora 2h 1 1\nAMEND aurora 3h 1 1\nAMEND aurora 2h 1 1"),
      ("office", "RELEASE north\nCLOSE north\nRELEASE north\nCLOSE north"),
    )
    expect ask(who, lines).lines().map(reply => reply.starts_with("OK"))
      == lines.lines().map(_ => true)
  })
}
