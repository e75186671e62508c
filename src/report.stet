// Words the results for the engineer who ran the command.
import ./samples { Samples }

pub fn report(samples: Samples) -> Text { "{describe_samples(samples)}\n" }

fn describe_samples(samples: Samples) -> Text {
  count = samples.messages.size.with_noun("sample", "samples")
  longest = bytes_text(samples.longest().size)
  if samples.have_one_length() { return "Read {count} of {longest}." }
  "Read {count} of {samples.shortest().size} to {longest}."
}

fn bytes_text(count: Int) -> Text { count.with_noun("byte", "bytes") }
