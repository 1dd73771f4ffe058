// Something that the page says. A screen reader only speaks when a live region changes, so each
// saying is told apart from the one before, even if it has the same words.
pub type Message { pub readonly text: Text, serial: Int }

pub fn Message.new() -> Message { Message { text: "", serial: 0 } }

pub fn Message.say(edit self, text: Str) {
  claim @text == text and @serial > old @serial

  @text = text
  @serial += 1
}

pub fn Message.clear(edit self) { @text = "" }

// This goes inside a live region, and is put there afresh at each saying.
pub view Spoken(message: Message) {
  if message.text != "" { <span key={message.serial}>{message.text}</span> }
}
