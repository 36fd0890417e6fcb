// What callers and workers see when the relay is sent SIGTERM.
import tasks
import server/scenarios { checkpoint, send_sigterm, write_bytes }
import ./steps { chain, is_spoiled_by, receive, send, sign_in, start_chain, with_relay }

// Sends SIGTERM, and plays `scenario` while the relay shuts down.
fn during_shutdown(scenario: concurrent fn()) {
  _ = tasks.all(
    () => send_sigterm(),
    () => {
      _ = tasks.sleep(10ms)
      scenario()
    },
  )
}

test "a shutdown doesn't wait for an idle worker" with scenarios {
  with_relay(() => {
    sign_in("worker", `["a"]`)
    since = checkpoint()
    send_sigterm()
    expect since.exit_codes() == [0]
    expect checkpoint().at - since.at < 1000
  })
}

test "a batch that's running at a shutdown still gets its reply" with scenarios {
  with_relay(() => {
    start_chain()
    send_sigterm()
    expect is_spoiled_by(receive("phone"), "timeout")
  })
}

test "a chain can finish during a shutdown" with scenarios {
  with_relay(() => {
    start_chain()
    since = checkpoint()
    during_shutdown(() => {
      expect send("worker", `{"id":1,"ok":1}`) == `{"id":2,"method":"m","args":1}`
      _ = send("worker", `{"id":2,"ok":2}`)
    })

    expect since.exit_codes() == [0] and checkpoint().at - since.at < 1000
    expect receive("phone") == `{"answers":{"b":{"ok":2}}}`
  })
}

test "a shutdown doesn't start a batch that it won't reply to" with scenarios {
  with_relay(() => {
    sign_in("worker", `["m"]`)
    expect send("phone", "{chain}\n".repeat(6).trim()) == ""
    send_sigterm()
    expect receive("phone").count(`{"answers":`) == receive("worker").count(`{"id":`)
  })
}

test "wherever a shutdown comes, the running batch ends as it would have, and the next is refused"
    with scenarios {
  pieces = [`{"id":1,`, "\"ok\":1}\n", `{"id":2,`, "\"ok\":2}\n"]
  (sent_before, pause) = (each(0..4), each(0ms, 100ms))
  with_relay(() => {
    start_chain()
    expect send("phone", chain) == ""
    for piece in pieces[..sent_before] { _ = write_bytes("worker", piece, pause) }
    during_shutdown(() => {
      for piece in pieces[sent_before..] { _ = write_bytes("worker", piece, pause) }
    })

    expect receive("phone").lines()
      == [`{"answers":{"b":{"ok":2}}}`, `{"refused":"the relay is shutting down"}`]
    expect not receive("worker").contains(`{"id":3`)
  })
}
