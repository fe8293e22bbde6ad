// Carries out the requests of displays and consoles.
part of dispatcher

data OwnAddress {}

// Returns the reply to a request that it has carried out, and fails if the request is refused.
fn Dispatcher.answer(edit self, sender: net.Peer, request: Message, now: Moment) -> Reply {
  spec address = request.address.text
  claim Udp.reply never called
  claim if fails { identical(self, old self) }

  // A console's request leaves the displays alone, and any other leaves the waiting cues alone.
  claim if address is "/dispatcher/withdraw" | "/dispatcher/delay" {
    identical(@displays, old @displays)
  } else {
    identical(@schedule, old @schedule)
  }

  // The displays only change by a registration that's accepted, or by a request to unregister that
  // has no arguments. Neither can change another display's registration.
  spec is_unregistering =
    address == "/dispatcher/unregister" and request.arguments() returns some([])
  claim identical(@displays, old @displays) or Displays.register returned _ or is_unregistering
  claim if is_unregistering { not @displays.by_peer.has(sender) }
  claim displays.leaves_others_alone(@displays, old @displays, sender)

  // A withdrawal is carried out as it was asked for.
  claim if address == "/dispatcher/withdraw"
      and passages.withdrawal_in(request) returns withdrawal {
    succeeds and @schedule.waiting == schedule.left_after(old @schedule.waiting, withdrawal)
  }

  // So is a delay, unless one of its cues couldn't wait that long.
  claim if address == "/dispatcher/delay" and passages.delay_in(request) returns delay {
    fails == schedule.is_too_long(delay, old @schedule.waiting, now)
      and (fails or schedule.is_delayed(@schedule.waiting, old @schedule.waiting, delay))
  }

  // Their counts are passed on unchanged.
  claim every Dispatcher.withdraw returned reply { succeeds and result == reply }
  claim every Dispatcher.delay returned reply { succeeds and result == reply }

  match requests.kind_of(request) {
    :register => @register(sender, request)
    :unregister => @unregister(sender, request)
    :withdraw => @withdraw(sender, passages.withdrawal_in(request))
    :delay => @delay(sender, passages.delay_in(request), now)
  }
}

fn Dispatcher.register(edit self, sender: net.Peer, request: Message) -> Reply {
  now = Clock.monotonic()
  if own_address.leads_back(@socket, sender) { fail OwnAddress {} }
  @displays.register(sender, requests.addresses_in(request), now)
  :registered
}

fn Dispatcher.unregister(edit self, sender: net.Peer, request: Message) -> Reply {
  requests.check_no_arguments(request)
  @displays.unregister(sender)
  :unregistered
}

fn Dispatcher.withdraw(edit self, sender: net.Peer, withdrawal: Withdrawal) -> Reply {
  claim @schedule.waiting == schedule.left_after(old @schedule.waiting, withdrawal)
  claim Log.line called

  // The reply counts exactly the cues that no longer wait.
  claim result is :withdrew(withdrawn)
    and withdrawn == (old @schedule.waiting).size - @schedule.waiting.size

  count = @schedule.withdraw(withdrawal)
  log_withdrawal(sender, withdrawal, count)
  :withdrew(count)
}

fn Dispatcher.delay(edit self, sender: net.Peer, delay: Delay, now: Moment) -> Reply {
  claim if succeeds { Log.line called }

  // The reply counts exactly the passage's cues.
  claim if succeeds {
    result is :delayed(name, counted)
      and name == delay.name
      and counted == schedule.within(old @schedule.waiting, name).size
  }

  count = @schedule.delay(delay, now)
  log_delay(sender, delay, count)
  :delayed(delay.name, count)
}
