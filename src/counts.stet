// A number that the appraiser chooses: of comparables, of attempts or of idle pages.
pub type Count = Int where it >= 1, "has to be at least 1"
