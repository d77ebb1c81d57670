// Dances that several modules' tests use.

// This is the sequence of David Kaynor's The Baby Rose, which is known to work on a real floor.
pub const baby_rose = """
  neighbors balance and swing
  circle left 3 places
  partners do-si-do
  partners balance and swing
  robins chain
  left hand star
  """
