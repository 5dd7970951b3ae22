// Libraries that have been taken out of MEMBERS.
import codec
import sha256
import server/scenarios { close, start }
import ./scene { members_without, receive, send, sign_in, upload_bytes, with_server }

with scenarios

// Sends the request on a connection of its own.
fn ask(library: Str, request: Str) -> Text {
  sign_in(library)
  reply = send(library, request)
  close(library)
  reply
}

// ann keeps a, and bo and cy each keep a copy of it.
fn register_as(curator: Str) {
  checksum = codec.hex(sha256.sha256("data"))
  expect ask(curator, "REGISTER g 4 4 a@ann p@bo=a q@cy=a") == "OK 1"
  expect ask(curator, "SUMS g 0 {checksum} {checksum} {checksum}") == "OK"
}

test "the fragment of a curator that has left is reported by another keeper, and repaired" {
  with_server(() => {
    register_as("ann")
    expect ask("bo", "LOST g a gus") == "ERR forbidden"

    start([members_without(["ann"])])
    expect ask("gus", "LOST g a gus") == "ERR forbidden"
    expect ask("bo", "LOST g q gus") == "ERR forbidden"
    expect ask("bo", "DAMAGED g a 0") == "ERR forbidden"
    expect ask("bo", "LOST g a bo") == "ERR keeper"
    expect ask("bo", "LOST g a ann") == "ERR stranger"
    expect ask("bo", "LOST g a gus") == "OK"
    expect ask("cy", "LOST g a fay") == "ERR exists"
    expect ask("cy", "CANCEL g a") == "ERR forbidden"

    for library in ["bo/2", "cy/2"] {
      sign_in(library)
      expect send(library, "OFFER g a 1") == "OK"
    }

    expect receive("bo/2") == "SEND 0 4" and upload_bytes("bo/2", "data") == "OK\nDONE"
    expect ask("bo", "GET g a 0") == "ERR forbidden" and ask("gus", "GET g a 0") == "OK 4\ndata"
    expect ask("gus", "KEPT g a") == "OK"
    expect ask("gus", "SHOW g") == "OK ann 4 4 1/1 a@gus p@bo=a q@cy=a"
  })
}

test "a repair whose curator and reporter have left is redirected and canceled by other keepers" {
  with_server(() => {
    register_as("ann")
    expect ask("ann", "LOST g a fay") == "OK"

    start([members_without(["ann", "fay"])])
    expect ask("gus", "REDIRECT g a gus") == "ERR forbidden"
    expect ask("bo", "REDIRECT g a cy") == "ERR keeper"
    expect ask("bo", "REDIRECT g a gus") == "OK"
    expect ask("bo", "STATUS g a") == "OK gus 0/1 calling"
    expect ask("cy", "CANCEL g a") == "OK"
  })
}
