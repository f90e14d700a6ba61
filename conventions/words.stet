// Terms that the claims of every convention share.

pub spec fn bytes_of(arguments: [Text]) -> List<List<u8>> {
  arguments.map(argument => argument.bytes)
}
