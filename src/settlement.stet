// One run's turn at a board: it takes the lock, and then starts the board's task and the workers.
import io
import tasks
import server/mailbox
import ./board_file
import ./chain { Link }
import ./day { Day }
import ./outcome { Outcome }
import ./publisher { Inbox }
import ./workers { WorkerCount, run_workers }

// Settles each month onto the board in `folder`, and returns the outcomes in the chain's order.
// If this fails, the prices that it has published stay, and another run can finish the job.
pub fn run(folder: io.Folder, day: Day, workers: WorkerCount) -> List<(Link, Outcome)> {
  _lock = folder.lock()
  loaded = board_file.load(folder, day.tick)

  // A run that was cut off may have left a file that can be read but isn't on the disk yet.
  board_file.save(folder, loaded)

  with Inbox = mailbox.new() {
    (_, outcomes) =
      tasks.all(() => publisher.serve(folder, loaded), () => run_workers(day, loaded, workers))

    outcomes
  }
}
