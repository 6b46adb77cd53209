import ../arithmetic/pair { Pair }
import ./sample { measure }

fn grade_for(steps: u64) -> Grade {
  grade_of(measure(x => x, _ => Pair(0.0), F64.from_bits(steps)))
}

expect [0, 9, 10].map(steps => grade_for(u64(steps))) == [:slight, :slight, :some_lost]
expect grade_for(99_999_999) == :some_lost and grade_for(100_000_000) == :half_lost

expect grade_for(999_999_999_999_999) == :half_lost
  and grade_for(1_000_000_000_000_000) == :all_lost
