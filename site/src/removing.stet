// The questions before something is removed, which name the bookings that would go with it.
import locale
import widgets/dialog
import ../../src/bookings { ListedBooking }
import ../../src/calling_off { AtStake, Removal }
import ./dates { slot_label }

pub fn warning_of(at_stake: AtStake) -> Text? {
  if at_stake.bookings.is_empty() { return none }
  named = at_stake.bookings.map(it => "{it.class_name} ({slot_label(it.slot, at_stake.today)})")
  "This calls off the {if named.size == 1 { "meeting" } else { "meetings" }} for {locale.list(named)}."
}

// Returns the bookings that it named, for the mutation, or none if the answer was no.
pub fn confirm_removal(
  removal: Removal,
  question: Str,
  detail: Str,
  accept: Str = "Remove",
) -> List<ListedBooking>? {
  at_stake = await Server.calling_off.at_stake(removal)
  words: Text = if warning_of(at_stake) is some(warning) { "{detail} {warning}" } else { detail }
  if await dialog.confirm(question, words, accept: accept, is_destructive: true) {
    at_stake.bookings
  } else {
    none
  }
}
