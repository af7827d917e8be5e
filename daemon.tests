// A plain daemon, which answers batches from a model catalog.

import ./catalog { Entry, Fingerprint }
import ./messages { Answer, Batch, Listing, Reply, Request, Summary }
import ./model { Catalog }

pub data Store { version: u64, entries: List<Entry> }

pub fn Store.new(catalog: Catalog) -> Store {
  Store { version: catalog.version, entries: catalog.entries() }
}

pub fn Store.reply_to(self, batch: Batch) -> Reply {
  Reply {
    batch_id: batch.id,
    version: @version,
    answers: batch.requests.map(request => @answer(request)),
  }
}

fn Store.answer(self, request: Request) -> Answer {
  from = @entries.partition_point(entry => entry.key < request.range.start)
  to = if request.range.end is some(end) {
    @entries.partition_point(entry => entry.key < end)
  } else {
    @entries.size
  }

  within = @entries[from..to]
  match request.question {
    :count => :count(within.size)
    :fingerprint => {
      var fingerprint = Fingerprint { high: 0, low: 0 }
      for entry in within { fingerprint = fingerprint.plus(entry.fingerprint) }
      :fingerprint(Summary { count: within.size, fingerprint })
    }
    :entries(selection) => {
      covered = within.first_items(selection.limit else within.size)
      entries = covered.chunks(selection.step).map(chunk => chunk[0])
      :entries(Listing { count: covered.size, entries })
    }
  }
}

// The stores at both ends of the link.
pub data Ends { ship: Store, shore: Store }

pub fn Ends.new(ship: Catalog, shore: Catalog) -> Ends {
  Ends { ship: Store(ship), shore: Store(shore) }
}

pub fn Ends.reply_to(self, batch: Batch) -> Reply {
  if batch.side == :ship { @ship.reply_to(batch) } else { @shore.reply_to(batch) }
}
