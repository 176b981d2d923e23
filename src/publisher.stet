// The one task that owns the board. It takes the workers' quotes in order of arrival.
import server/mailbox
import ./board { Board, Quote, Verdict }
import ./board_file

pub shared port Inbox = mailbox.Mailbox<Quote, Verdict>

// A verdict is only given once the file has it, so a price that's called published is final.
pub fn publish(quote: Quote) -> Verdict { mailbox.call(Inbox, quote) }

// Answers `publish` until the inbox is closed. A save that fails ends it, since nobody can then
// tell which prices are final.
pub fn serve(folder: Path, take board: Board) {
  while mailbox.receive(Inbox) is some(first) {
    // Quotes that are already waiting share one save.
    var requests: List<(mailbox.Ticket, Quote)> = [first]
    while Inbox.try_receive() is some(request) { requests.push(request) }

    replies = requests.map(((ticket, quote)) => (ticket, board.publish(quote)))
    if replies.any(((_, verdict)) => verdict is :published(_)) {
      board_file.save(folder, board) catch e {
        Inbox.close()
        fail e
      }
    }

    for (ticket, verdict) in replies { Inbox.reply(ticket, verdict) }
  }
}
