// The packets that the tests send and expect, from README.md and with none of the server's code.
import ../wire

// ## Cues

pub fn page(number: Int) -> List<u8> { wire.message("/page", ["{number}"]) }

pub fn page_at(time: Moment, number: Int) -> List<u8> {
  wire.bundle(wire.tag_at(time), [page(number)])
}

pub fn heading(verb: Str, name: Str) -> List<u8> { wire.message("/dispatcher/{verb}", [name]) }

pub fn headed(verb: Str, name: Str, elements: [List<u8>]) -> List<u8> {
  wire.bundle(1, [heading(verb, name)] + elements)
}

// ## Requests

pub fn register(addresses: [Str] = ["/page"]) -> List<u8> {
  wire.message("/dispatcher/register", addresses)
}

pub fn unregister() -> List<u8> { wire.message("/dispatcher/unregister") }

pub fn withdraw(names: [Str]) -> List<u8> { wire.message("/dispatcher/withdraw", names) }

pub fn delay_by(name: Str, ms: Int) -> List<u8> { wire.message("/dispatcher/delay", [name], [ms]) }

// ## Replies

pub fn registered() -> List<u8> { wire.message("/dispatcher/done", ["register"]) }

pub fn unregistered() -> List<u8> { wire.message("/dispatcher/done", ["unregister"]) }

pub fn done(verb: Str, name: Str, accepted: Int, withdrawn: Int) -> List<u8> {
  wire.message("/dispatcher/done", [verb, name], [accepted, withdrawn])
}

pub fn withdrew(count: Int) -> List<u8> { wire.message("/dispatcher/done", ["withdraw"], [count]) }

pub fn delayed(name: Str, count: Int) -> List<u8> {
  wire.message("/dispatcher/done", ["delay", name], [count])
}

pub fn refused(strings: [Str]) -> List<u8> { wire.message("/dispatcher/refused", strings) }
