// Keeps the ledger's changes on disk. Each save is one record, so it survives whole or not at all.
import bytes
import server/wal
import ./ledger { Change, Ledger }

pub unique type Journal { log: wal.BlockingLog }

// Opens the journal in `folder`, and replays it into an empty ledger.
pub fn Journal.open(folder: Path, edit into: Ledger) -> Journal {
  log = wal.open_blocking(folder, "journal", record => {
    changes = bytes.try_decode<List<Change>>(record) else return false
    for change in changes { into.apply(change) }
    true
  })

  Journal { log }
}

// If this fails, the ledger is ahead of the disk, so the program has to stop.
pub fn Journal.save(edit self, edit from: Ledger) {
  changes = from.take_unsaved()
  if not changes.is_empty() { @log.append(bytes.encode(changes)) }
}
