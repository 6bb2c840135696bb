# Notes

## Open questions
- **Does an input bypass a required table if it's rejected, loops or matches nothing before it gets
  there?** SPEC.md doesn't say. A missed bypass is worse than an extra one, so it does. A
  requirement can excuse named endings, and each bypass carries its outcome.

## What must always hold
1. Every input that I start with is in a reported region, and no other input is.
2. No input is in two regions.
3. A region describes my inputs as they came in, whatever the tables later wrote over them.
4. If I run a region's example singly, or any other input in it, it takes exactly the reported path.
5. A loop is reported when an input comes back to a table with all its fields the same, and only
   then.
6. Every input that misses a table it's required to visit is reported, and no other is accused.
