// The code that's only here for rows that an earlier release saved. On a server that has never run
// one, it changes no answer. README.md lists what can't be made up for, under Upgrading.
import calls
import ./records { Trade }
import ./state { State }

// ## A proposal that outlasted a change of pedigree
// Such a change now ends his proposals. It once left them open, and only his history tells of it.

// These are the words that earlier releases wrote, so they stay as they are, however rulings.stet
// and keeping.stet come to word a change of pedigree. No other kind of line may begin with them.
const pedigree_lines: [Str] = ["The secretary changed", "His father was named"]

pub fn check_pedigree_stands(db: State, bull_id: Str, trade_id: Str) {
  if has_newer_pedigree(db, bull_id, trade_id) {
    fail calls.invalid(
      "{db.bull(bull_id).name}'s record has changed since this was proposed. Decline it, and propose it afresh."
    )
  }
}

// Each id sorts after earlier ones.
pub fn has_newer_pedigree(db: State, bull_id: Str, trade_id: Str) -> Bool {
  db.history.all().under(bull_id).to_list().any(((key, event)) => {
    key.1 > trade_id and pedigree_lines.any(words => event.summary.starts_with(words))
  })
}

// ## A trade that was made without being agreed
// An acceptance once moved both bulls at once, so such a trade doesn't have `was_agreed`.

pub fn was_made_on_acceptance(trade: Trade) -> Bool {
  trade.status is :completed and not trade.was_agreed
}
