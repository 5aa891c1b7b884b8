# Notes

## Open questions about the spec
- **How is an integer stored?** The spec doesn't say. A file is taken to be an unsigned binary
  number, lowest byte first, with no header. There are no signs and no decimal.
- **What does the memory limit cover?** The spec says "working buffers". The program's own code and
  stacks, a few megabytes, and the system's file cache aren't counted.

## Rules that must always hold
1. The product is exact, even when every bit of both operands is set.
2. The working buffers never take more memory than I allowed.
3. If my limit is too small, I'm told before anything is written, and only if no layout fits.
4. Of the layouts that fit, I get one that moves the fewest bytes, and the report says truly how
   many were moved.
5. I'm never told of success, and never find a product under the name that I gave, until the
   finished file has passed remainder checks that share nothing with the multiplication.
6. A run that fails or is killed leaves my operands and any earlier product as they were.
