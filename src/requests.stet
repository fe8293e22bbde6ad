// Reads requests, which are the messages that a display or a console sends to the server itself,
// outside any bundle. passages.stet reads the arguments of those that name a passage.
import ./osc/address { Address }
import ./osc/message { Message }

const prefix = "/dispatcher/"

// A request's address is the prefix and then its case's name. `Dispatcher.answer` carries it out.
pub type Kind = register | unregister | withdraw | delay

pub data UnknownRequest {}

pub data BadAddresses {}

pub data SpareArguments {}

// Whether a message with this address is meant for the server, which may not know it.
pub fn is_request(address: Str) -> Bool { address.starts_with(prefix) }

pub fn kind_of(request: Message) -> Kind fails UnknownRequest {
  claim every kind: Kind {
    (succeeds and result == kind)
      == (request.address.text.strip_prefix("/dispatcher/") == kind.name)
  }

  word = request.address.text.strip_prefix(prefix) else fail UnknownRequest {}
  Kind.from_name(word) else fail UnknownRequest {}
}

pub fn addresses_in(request: Message) -> List<Address> fails BadAddresses {
  arguments = (request.arguments() catch _ { fail BadAddresses {} }) else fail BadAddresses {}
  arguments.map(argument => {
    :string(string) = argument else fail BadAddresses {}
    wanted = address.read(string) else fail BadAddresses {}
    if is_request(wanted.text) { fail BadAddresses {} }
    wanted
  })
}

pub fn check_no_arguments(request: Message) fails SpareArguments {
  arguments = request.arguments() catch _ { fail SpareArguments {} }
  if arguments is not some([]) { fail SpareArguments {} }
}
