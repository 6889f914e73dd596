fn read(line: [u8]) -> Request { Request.parse(line, Moment.epoch()) }

test "a request reads back as it was written" (request: Request) {
  line = request.line()
  expect read(line) == request
  expect line.size <= max_request_bytes and line.count("\n") == 1
}

test "any line is parsed or refused" (line: List<u8>) {
  _ = read(line) catch Refusal(_) { Request.status }
}

test "a process ID that's out of range is refused" {
  expect read("busy backup {each("0", "-1", "2147483648", "me")}") fails Refusal { .. }
}

test "a window that's backward or out of range is refused" {
  expect read("wake backup {each("5 4", "-1 4", "5 253402300800", "5 later")}") fails Refusal { .. }
}

test "a chore can't have been given at a time that's out of range" {
  expect read("chore backup 4 5 given {each("-1", "253402300800", "now")}") fails Refusal { .. }
}

test "the only word that may end a chore or a take is idle" {
  request = each("chore backup 4 5", "chore backup 4 5 given 3", "take backup key")
  expect read("{request} idle") != read(request)
  expect read("{request} {each("busy", "given", "idle idle", "idle given 3")}") fails Refusal { .. }
}

test "the refusal of a done that has nothing to release reads back" (missing: NoSuchClaim) {
  expect NoSuchClaim.parse("{missing}") == missing
}

test "no other refusal passes for that one" {
  message = each("process 7 isn't running", "the daemon can't save: process 7 has no claim named a")
  expect NoSuchClaim.parse(message) is none
}
