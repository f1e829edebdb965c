// Every reason for an `error` reply.
//
// To refuse a request, fail with a Refusal, wherever that's decided. Exchange.run sends the reply
// for the commands that it carries out, and talk.answer_lines for any other line.

pub type Refusal =
  | bad_command
  | wrong_token
  | try_later
  | not_instructor
  | already_registered
  | not_registered
  | no_such_port
  | port_taken
  | nobody_there
  | own_port
  | in_call
  | busy
  | no_such_unit
  | out_of_service
  | link_busy
  | blocked
  | no_such_call
  | not_practice
  | too_few_ports
  | too_few_dials(need: Int)

pub fn Refusal.reply(self) -> Text {
  if self is :too_few_dials(need) { "error {@name} need {need}" } else { "error {@name}" }
}

expect Refusal.busy.reply() == "error busy"
expect Refusal.too_few_dials(12).reply() == "error too_few_dials need 12"
