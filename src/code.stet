// The codes that name companies and items throughout the group.

const code_characters = ascii_set("ABCDEFGHIJKLMNOPQRSTUVWXYZ0123456789-_")

// There's no lower case, so that two companies can't spell one item in two ways.
pub type Code = Text
  where 1 <= it.size <= 64 and it.bytes.all(byte => code_characters.has(byte)),
    "must be 1 to 64 capital letters, digits, hyphens and underscores"
