// The bags that the clerk has found in the safe.
import json { Json }
import ./till { Transfer }

// `is_checked` is the clerk's tick to say that the list is complete.
pub data Safe { bags: List<Transfer> = [], is_checked: Bool = false }
pub Safe is Json
