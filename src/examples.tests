// The files in examples/, for tests to share.
import json
import ./air_table { AirTable }
import ./bench { Bench }

pub const bench_file: Str = embed "../examples/bench.json"
pub const table_file: Str = embed "../examples/standard-atmosphere.csv"

pub fn example_bench() -> Bench { json.decode_strict<Bench>(bench_file) }

pub fn example_table() -> AirTable { air_table.parse(table_file) }
