// Carries out the requests of displays and consoles.
part of dispatcher

fn Dispatcher.answer(edit self, sender: net.Peer, request: Message, now: Moment) {
  claim if fails {
    Udp.reply never called and Dispatcher.reply never called and identical(self, old self)
  }

  // A withdrawal is carried out as it was asked for.
  claim if passages.withdrawal_in(request) returns some(withdrawal) {
    succeeds and @schedule.waiting == schedule.left_after(old @schedule.waiting, withdrawal)
  }

  // So is a delay, unless one of its cues couldn't wait that long.
  claim if passages.delay_in(request) returns some(delay) {
    fails == schedule.is_too_long(delay, old @schedule.waiting, now)
      and (fails or schedule.is_delayed(@schedule.waiting, old @schedule.waiting, delay))
  }

  // Those two leave the displays alone, and any other request leaves the waiting cues alone.
  claim if request.address.text is "/dispatcher/withdraw" | "/dispatcher/delay" {
    identical(@displays, old @displays)
  } else {
    identical(@schedule, old @schedule)
  }

  if passages.withdrawal_in(request) is some(withdrawal) { return @withdraw(sender, withdrawal) }
  if passages.delay_in(request) is some(delay) { return @delay(sender, delay, now) }
  @answer_display(sender, request)
}

fn Dispatcher.answer_display(edit self, sender: net.Peer, request: Message) {
  // A request can't change another display's registration, or send anything to one.
  claim displays.leaves_others_alone(@displays, old @displays, sender)
  claim before Udp.reply(_, peer, _) { peer == sender and Udp.reply never called }

  reply = requests.answer(edit @displays, @socket, sender, request, Clock.monotonic())
  @send(sender, reply)
}

fn Dispatcher.withdraw(edit self, sender: net.Peer, withdrawal: Withdrawal) {
  claim @schedule.waiting == schedule.left_after(old @schedule.waiting, withdrawal)

  // All that's sent is one reply, which counts exactly the cues that no longer wait.
  claim Udp.reply.calls.size == 1 and Dispatcher.reply called and Log.line called
  claim every Dispatcher.reply(_, _, reply) returned _ {
    reply is :withdrew(withdrawn)
      and withdrawn == (old @schedule.waiting).size - @schedule.waiting.size
  }

  count = @schedule.withdraw(withdrawal)
  log_withdrawal(sender, withdrawal, count)
  @reply(sender, :withdrew(count))
}

fn Dispatcher.delay(edit self, sender: net.Peer, delay: Delay, now: Moment) {
  // All that's sent is one reply, which counts exactly the passage's cues.
  claim if succeeds {
    Udp.reply.calls.size == 1 and Dispatcher.reply called and Log.line called
  }

  claim every Dispatcher.reply(_, _, reply) returned _ {
    reply is :delayed(name, counted)
      and name == delay.name
      and counted == schedule.within(old @schedule.waiting, name).size
  }

  count = @schedule.delay(delay, now)
  log_delay(sender, delay, count)
  @reply(sender, :delayed(delay.name, count))
}
