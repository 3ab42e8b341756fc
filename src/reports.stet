// What a server says when it checks in. src/recording.stet records it.
import json { Json }
import ./failures { Outcomes }
import ./names { Name }
import ./replica { clock_tolerance }

pub data FolderReport is Json { name: Name, exchanges: Exchanges = [], rebuilt: Rebuild? = none }

// How it has gone with a partner, past or present. `links` is the route of the last attempt.
pub data Exchange {
  partner: Name,
  links: List<Name> = [],
  succeeded_at: Moment? = none,
  failed_at: Moment? = none,
}

pub type Exchanges = List<Exchange> where it.size <= 2_000

pub fn Exchange.outcomes(self) -> Outcomes {
  Outcomes { succeeded_at: @succeeded_at, failed_at: @failed_at }
}

pub fn FolderReport.newest_success(self) -> Moment? {
  @exchanges.filter_map(exchange => exchange.succeeded_at).max()
}

// The server threw its copy away, and had received a new one by this time.
pub data Rebuild { from: Name, at: Moment }

// A time in the future would put a replica's deadline off.
pub fn FolderReport.is_from_the_future(self, now: Moment) -> Bool {
  newest_failure = @exchanges.filter_map(exchange => exchange.failed_at).max()
  [@newest_success(), newest_failure, @rebuilt?.at].any(
    time => time is some(at) and at > now + clock_tolerance
  )
}

pub type FolderReports = List<FolderReport>
  where it.size <= 100 and has_no_repeats(it), "must be at most 100 different folders"

fn has_no_repeats(reports: [FolderReport]) -> Bool {
  claim result == reports.all_distinct(report => report.name)

  Set.of(reports.map(report => report.name)).size == reports.size
}
