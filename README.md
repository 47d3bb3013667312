# compass
Matches voters' questionnaire answers to candidates, and audits whether the scoring is fair. SPEC.md says what it's for.
