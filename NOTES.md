# Notes

## Rules that must always hold
1. Given p-values and a rate, the flagged benchmarks are exactly those ranked at or below the largest
   rank whose p-value meets its threshold.
2. Given the same p-values, raising the rate never removes a flag.
3. Only a benchmark near the cutoff gets extra samples, and never more than its budget.
4. The server never sees more requests in a window than the quota, retries included.
5. A benchmark with too few samples is reported as undecided, never as passing. That includes one
   whose samples couldn't be fetched.
6. The report accounts for every benchmark and every request.
