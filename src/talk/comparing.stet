// Runs an instructor's `compare`, while the exchange carries on.
part of talk

// A trial can take seconds, so it's given up if the connection is reset meanwhile.
fn compare(edit connection: Connection, client: ClientId, trial: Trial) {
  claim before traffic.compare { Exchange.switch_for_trial(client: client) returned _ }

  switch = shared_state.read(Shared, state => state.switch_for_trial(client))
  with Progress = TrialProgress {} {
    (_, comparison) = tasks.all(
      () => wait_until(edit connection, client, () => Progress.is_finished()),
      () => {
        computed = cores.compute(() => traffic.compare(switch.value, trial))
        Progress.finish(client)
        computed else fail Refusal.try_later
      },
    )

    tell(client, "{comparison.lines()}ok compare")
  }
}

// Lets the task that runs a trial tell its connection's task that it's over.
shared port Progress = TrialProgress { finish, is_finished }

type TrialProgress { is_over: Bool = false }

fn TrialProgress.finish(edit self, client: ClientId) {
  @is_over = true
  exchange.wake_key(client).wake_all()
}

fn TrialProgress.is_finished(self) -> Bool { @is_over }
