# datephrases

Finds phrases like "a week from next Tuesday" in dated notes, and works out the dates they mean.
