// What earlier releases saved in another shape, and how it becomes today's. The store converts each
// row as it's read.
import bytes { Bytes }
import ./state { Addressee, ClassName, Pairing, School, Terms }

// `accepted` was only ever set along with `is_accepted`.
pub data PairingV1 {
  proposer_id: Text,
  approved_school: School,
  approved_name: ClassName? = none,
  is_accepted: Bool = false,
  accepted: Terms? = none,
}

pub PairingV1 is Bytes { removed = ["proposer_email"] }

pub fn PairingV1.upgraded(self) -> Pairing {
  // Nothing stands in for an approval that wasn't recorded, and none that was is lost.
  claim result.proposer_id == @proposer_id
  claim result.approval.class_name() == @approved_name
    and result.approval.school() == @approved_school
  claim result.was_accepted() == @is_accepted
    and result.acceptance.terms() == if @is_accepted { @accepted } else { none }

  Pairing {
    proposer_id: @proposer_id,
    approval: match @approved_name {
      some(class_name) => :given(Addressee { class_name, school: @approved_school })
      none => :unnamed(@approved_school)
    },
    acceptance: match (@is_accepted, @accepted) {
      (false, _) => :awaited
      (true, some(terms)) => :given(terms)
      (true, none) => :unrecorded
    },
  }
}
