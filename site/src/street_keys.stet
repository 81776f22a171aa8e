// Where a made sign is saved on the shelf. It has three keys, which each end with its code.
import json { Json }

pub const listing_key = "listing/"
pub const turns_key = "turns/"
pub const mark_key = "won/"

// Signs are numbered as they're added. Two that are added at once may share a number.
pub type Listing = hung(number: Int) | removed
Listing is Json { is_saved = true }

// A sign is won if its mark's key has any text at all. This is the one that's written.
pub const mark_text = "true"
