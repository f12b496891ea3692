// Terms, dates and files that the tests share.
import ./terms { Terms }
import ./tree { File, Inode }

pub const gb = 1_000_000_000
pub const now = Moment.from_seconds(1_800_000_000)

// A GB saves 1.00, and a bundle costs 2.00. A recall costs 10.00, so a bundle costs 7.00 in all
// once it has been idle for 100 days, and 3.00 after 1,000.
pub fn simple_terms() -> Terms {
  Terms {
    months: 10,
    hot_per_gb_month: 0.11,
    cold_per_gb_month: 0.01,
    store_per_bundle: 2,
    recall_per_bundle: 10,
    recall_per_gb: 0,
    recall_odds: [
      terms.Band { idle_days: 100, odds: 0.5 },
      terms.Band { idle_days: 1000, odds: 0.1 },
    ],
  }
}

pub fn days_ago(days: Int) -> Moment { now - 24h * days }

pub fn file(gigabytes: Int, idle_days: Int) -> File {
  File { size: gigabytes * gb, allocated: gigabytes * gb, active: days_ago(idle_days) }
}

pub fn linked(alone: File, number: Int, name_count: Int) -> File {
  File { ..alone, inode: Inode { device: 1, number, name_count, changed: now } }
}

pub fn finished(recent: File) -> File { File { ..recent, is_finished: true } }
