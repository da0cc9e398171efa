// What earlier releases saved in another shape, and how it becomes today's. The store converts each
// row as it's read.
import bytes { Bytes }
import json { Json }
import ../share/slots { Slot }
import ./news { News, Notice, Stay }
import ./state { Addressee, ClassName, Pairing, School, Terms }

// ## Pairings

// `accepted` was only ever set along with `is_accepted`.
pub data PairingV1 {
  proposer_id: Text,
  approved_school: School,
  approved_name: ClassName? = none,
  is_accepted: Bool = false,
  accepted: Terms? = none,
}

pub PairingV1 is Bytes { removed = ["proposer_email"] }

pub fn PairingV1.upgraded(self) -> Pairing {
  // Nothing stands in for an approval that wasn't recorded, and none that was is lost.
  claim result.proposer_id == @proposer_id
  claim result.approval.class_name() == @approved_name
    and result.approval.school() == @approved_school
  claim result.was_accepted() == @is_accepted
    and result.acceptance.terms() == if @is_accepted { @accepted } else { none }

  Pairing {
    proposer_id: @proposer_id,
    approval: match @approved_name {
      some(class_name) => :given(Addressee { class_name, school: @approved_school })
      none => :unnamed(@approved_school)
    },
    acceptance: match (@is_accepted, @accepted) {
      (false, _) => :awaited
      (true, some(terms)) => :given(terms)
      (true, none) => :unrecorded
    },
  }
}

// ## Notices

pub type NewsV1 =
  | proposed
  | approved
  | school_changed
  | terms_changed
  | closed
  | class_removed
  | offered
  | booked
  | offer_dropped
  | cancelled
  | called_off
  | visit_moved

pub data NoticeV1 {
  user_id: Text,
  news: NewsV1,
  class_name: Text,
  teacher_id: Text? = none,
  booking: Slot? = none,
  offer: Slot? = none,
  old_stay: Stay? = none,
  new_stay: Stay? = none,
}
  where match news {
    :offered | :offer_dropped => offer is not none
    :booked | :cancelled => booking is not none
    :visit_moved => old_stay is not none and new_stay is not none
    else => true
  }

pub NoticeV1 is Bytes, Json

pub fn NoticeV1.upgraded(self) -> Notice {
  news: News = match @news {
    :proposed => :proposed
    :approved => :approved
    :school_changed => :envelope_changed
    :terms_changed => :terms_changed
    :closed => :closed
    :class_removed => :class_removed
    :visit_moved => :visit_moved(present(@old_stay), present(@new_stay))
    :offered => :meeting(:offered(present(@offer)))
    :booked => :meeting(:booked(present(@booking)))
    :offer_dropped => :meeting(:offer_dropped(present(@offer)))
    :cancelled => :meeting(:cancelled(present(@booking)))
    :called_off => :meeting(:called_off(@booking, @offer))
  }

  Notice { user_id: @user_id, news, class_name: @class_name, teacher_id: @teacher_id }
}

fn present<T: Copy>(field: T?) -> T {
  proved require field is not none

  field else panic("its news has that field")
}
