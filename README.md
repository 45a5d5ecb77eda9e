# call_stack_depot
Turns millions of sampled call stacks into four-byte handles, and reports the time spent in and beneath each function, within a fixed memory allowance.
