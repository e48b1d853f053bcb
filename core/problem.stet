// The ways in which a call to the adviser can be refused. A refused call changes nothing.

pub type Problem =
  | duplicate_stage(Text)
  | unknown_stage(Text)
  | duplicate_link(from: Text, to: Text)
  | bad_share(from: Text, to: Text)
  | cycle(List<Text>)

pub Problem is Shown {
  fn text(self) -> Text {
    match self {
      :duplicate_stage(name) => "two stages are named {name}"
      :unknown_stage(name) => "no stage is named {name}"
      :duplicate_link(from, to) => "{from} is linked to {to} twice"
      :bad_share(from, to) => "the share of the link from {from} to {to} must be from 0 to 1"
      :cycle(names) => "these stages feed each other in a cycle: {names.join(", ")}"
    }
  }
}
