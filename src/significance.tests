expect judge(3.0, [1.0, 2.9, -4.0]) == :convincing
expect judge(-1.0, [-2.0]) == :convincing
expect judge(3.0, [1.0, 3.0, -4.0]) == :unconvincing
expect judge(3.0, [1.0, 1.0, 3.1]) == :unconvincing
expect judge(0.1 + 0.2, [0.3]) == :unconvincing
expect judge(3.00001, [3.0]) == :convincing
