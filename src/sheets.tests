fn name_for(visitor: Str) -> Text { Sheet { number: 12, visitor, citations: [] }.picture_name() }

expect name_for("azAZ09-_./\\:\u{1f600}") == "12-azAZ09-______.ppm"
expect name_for("\u{e9}".repeat(39) + "ab") == "12-{"_".repeat(39)}a.ppm"
