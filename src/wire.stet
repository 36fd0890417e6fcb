// What callers' and workers' connections have in common. Each message is one line of JSON.
import json
import net
import server/listener

pub fn line(take message: json.Writer) -> Text { message.finish() + "\n" }

// The last line on a connection that the relay closes.
pub fn refusal(reason: Str) -> Text { line(json.object().text("refused", reason)) }

pub fn send_goodbye(socket: net.Conn, reason: listener.EndReason) {
  match reason {
    :full => _ = Net.write(socket, refusal("the relay is full"))
    :too_long => _ = Net.write(socket, refusal("the line is too long"))
    :draining | :idle | :stopped(_) | :closed | :aborted => {}
  }
}
