correction p1.svg p1-fixed.svg  # the title was misspelled
surprise p3.svg
