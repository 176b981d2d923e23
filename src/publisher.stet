// The one task that owns the board. It takes the workers' quotes in order of arrival.
import io
import server/mailbox
import ./board { Board, Quote, Verdict }
import ./board_file

pub shared port Inbox = mailbox.Mailbox<Quote, Verdict>

// A verdict is only given once the file has it, so a price that's called published is final.
pub fn publish(quote: Quote) -> Verdict { mailbox.call(Inbox, quote) }

// Answers `publish` until the inbox is closed. A save that fails ends it, since nobody can then
// tell which prices are final.
pub fn serve(folder: io.Folder, take board: Board) {
  // A save only ever adds to the board that this began with, and to every earlier save.
  claim before board_file.save(_, saved) {
    board.entries.is_prefix_of(saved.entries)
      and every board_file.save(_, older) returned _ { older.entries.is_prefix_of(saved.entries) }
  }

  // No worker hears that a price is published until it has been saved.
  claim before Inbox.reply(_, verdict) {
    if verdict is :published(entry) {
      any board_file.save(_, saved) returned _ { saved.entries.has(entry) }
    }
  }

  claim if succeeds { board_file.save never failed }

  while mailbox.receive(Inbox) is some(first) {
    // Quotes that are already waiting share one save.
    var requests: List<(mailbox.Ticket, Quote)> = [first]
    while Inbox.try_receive() is some(request) { requests.push(request) }

    replies = publish_all(edit board, requests)
    if replies.any(((_, verdict)) => verdict is :published(_)) {
      board_file.save(folder, board) catch e {
        Inbox.close()
        fail e
      }
    }

    for (ticket, verdict) in replies { Inbox.reply(ticket, verdict) }
  }
}

fn publish_all(
  edit board: Board,
  requests: [(mailbox.Ticket, Quote)],
) -> List<(mailbox.Ticket, Verdict)> {
  claim (old board).entries.is_prefix_of(board.entries)
  claim every reply in result {
    if reply.1 is :published(entry) { board.entries.has(entry) }
  }

  var replies = List<(mailbox.Ticket, Verdict)>()
  for (ticket, quote) in requests { replies.push((ticket, board.publish(quote))) }

  replies
}
