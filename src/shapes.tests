const huge = 1 << 40

expect element_count([]) == 1
expect element_count([2, 3, 4]) == 24
expect element_count([-2, -3]) is none
expect element_count([huge, huge]) is none
expect element_count([huge, huge, 0]) == 0
expect element_count([Int.max_value(), 1]) == Int.max_value()

expect split(12, [2, 3]) == :exactly(2)
expect split(12, []) == :exactly(12)
expect split(12, [5]) == :impossible
expect split(12, [0]) == :impossible
expect split(12, [huge, huge]) == :impossible
expect split(0, [huge, huge]) == :exactly(0)
expect split(0, [3, 0]) == :undetermined
