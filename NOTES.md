# Notes

## Open questions about the spec
- **When is a fee paid?** The spec lists no payments among the inputs. A fee counts as paid on the
  day that it falls due, so a refund of an invoice that's still unpaid is to be set against it.
- **Who makes a claim?** The spec speaks of claim deadlines, but lists no claims among the inputs.
  The team records each claim, and a departure that isn't claimed in time yields nothing.
- **Can terms cover a layoff?** Here they can't. Terms can only exclude more reasons.
- **What if a replacement search finds nobody?** The departure then yields the refund instead, and
  no replacement can follow.

## Rules that must always hold
1. One departure yields a refund or a replacement, never both, and never two of either.
2. A departure for an excluded reason, or after the guarantee has ended, yields neither.
3. Across a chain of replacements, the cents refunded or credited never exceed the fees paid.
4. We pay once for a chain: one fee, on its highest salary, less any refund.
5. A credit is never spent twice or after it expires, and a chain never refunds more cash than it
   was paid in cash.
6. A claim that the terms allow is granted up to and including its deadline, and never after.
