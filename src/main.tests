// These tests run the real main on a simulated network and clock.
import server/scenarios { checkpoint, send_sigterm, udp_connect_to, write_bytes }
import ./wire { message }

with scenarios

fn with_server(scenario: fn()) {
  scenarios.run(main, settings: ["--listen", "127.0.0.1:8090"], scenario)
}

// Sends a datagram, and returns the next one that arrives within the limit, or nothing.
fn send(client: Str, datagram: [u8], limit: Duration = 10ms) -> List<u8> {
  udp_connect_to(client, 8090)
  write_bytes(client, datagram, limit).bytes()
}

fn register(stand: Str, addresses: [Str]) {
  expect send(stand, message("/dispatcher/register", addresses))
    == message("/dispatcher/done", ["register"])
}

test "a display registers, or is told why it can't" {
  with_server(() => {
    register("violin", ["/violin/page", "/all/restart"])

    since = checkpoint()
    for bad in ["page", "/violin/*", "/dispatcher/done"] {
      expect send("violin", message("/dispatcher/register", ["/good", bad]))
        == message("/dispatcher/refused", ["bad_addresses"])
    }

    expect since.was_logged("the arguments must be OSC addresses")
  })
}

test "a datagram that isn't a request is logged, and gets no reply" {
  with_server(() => {
    since = checkpoint()
    expect send("stranger", "hello").is_empty()
    expect since.was_logged("it ends in the middle of a field")
    expect send("stranger", message("/dispatcher/done", ["register"])).is_empty()
    expect since.was_logged("it isn't a request that the server knows")
  })
}

test "a shutdown doesn't wait for a packet" {
  with_server(() => {
    since = checkpoint()
    send_sigterm()
    expect since.exit_codes() == [0] and checkpoint().at - since.at < 1000
  })
}
