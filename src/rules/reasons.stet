// Why claims staff marked a voyage unreliable, accepted a doubt, or settled or voided a claim. The
// database can't store a NUL.
pub type Reason = Text
  where not it.is_blank() and it.char_count() <= 2_000,
    "must have 1 to 2,000 characters, and not be blank",
    not it.has('\0'), "can't have a NUL character"
