// The order of a top list.

pub data Entry { file: Text, count: Int }
