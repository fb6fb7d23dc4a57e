# Plain Editions of Assignments

An HTTP service that publishes easier-to-read editions of college assignments. SPEC.md says what it's for.
