# Notes

## Open questions
- **What if the rules conflict?** A stage without enough measurements has to keep its count, but
  that count may be outside its bounds or leave too little of the budget. The adviser then refuses
  to advise, and says why. It doesn't pick a rule to break.
- **How big should a stage be when one that feeds it has no known output ratio?** Its load is then
  only partly known. It may grow for the known part, but doesn't shrink (except to its maximum),
  even if that makes the budget too small. A stage's `assumed_ratio` avoids this.
- **Is the "source rate" what a source takes in or gives out?** It's what it takes in, as for any
  other stage. A source that makes its own items reports each as one in and one out.

## Rules that must always hold
1. Time that my workers spend starved or blocked never counts as processing cost.
2. Every stage gets a whole number of workers within its bounds.
3. All the stages together never get more workers than my budget.
4. A stage without enough measurements keeps the count that it has.
5. If I won't get the rate that I asked for, I'm told, and told which stage limits it.
6. I'm not told to run a worker that the pipeline has no use for.
