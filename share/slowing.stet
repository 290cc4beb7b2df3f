// The refusal of a message that has come too soon. Its code tells the page when to send it again.
import calls { CallError }

const code_prefix = "wait-seconds-"

pub fn refusal(wait: Duration) -> CallError {
  calls.invalid("Not sent yet: after 2,000 messages in a day, you can send one a minute.")
    .with_code("{code_prefix}{wait.round_up(1s).seconds()}")
}

// Returns none for any other refusal, which waiting wouldn't help.
pub fn wait_in(error: CallError) -> Duration? {
  seconds = try error.code?.strip_prefix(code_prefix)
  Duration.from_seconds(try seconds.to_int())
}

expect wait_in(refusal(39_001ms)) == 40s
expect wait_in(calls.invalid("Not sent.").with_code("changed_elsewhere")) is none
