// Every reason for an `error` reply.
//
// To refuse a request, fail with a Refusal, wherever that's decided. Its change to the exchange is
// dropped, and talk.answer_lines sends the reply. Only `blocked` is answered sooner, by
// Exchange.run, because it's the one refusal that's counted and announced.

pub type Refusal =
  | bad_command
  | wrong_token
  | try_later
  | not_instructor
  | already_registered
  | not_registered
  | no_such_port
  | port_taken
  | nobody_there
  | own_port
  | in_call
  | busy
  | no_such_unit
  | out_of_service
  | link_busy
  | blocked
  | no_such_call
  | not_practice
  | too_few_ports
  | too_few_dials(need: Int)

pub fn Refusal.reply(self) -> Text {
  if self is :too_few_dials(need) { "error {@name} need {need}" } else { "error {@name}" }
}

expect Refusal.busy.reply() == "error busy"
expect Refusal.too_few_dials(12).reply() == "error too_few_dials need 12"
