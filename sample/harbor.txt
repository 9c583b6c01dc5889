THE HARBOR

Mara had never trusted the grey sea. It took the boats out every morning,
and every night it gave back one fewer than she had counted.

“No, no, no,” said the keeper. “You count the lamps, child, and not the boats.
A lamp may go out, and the ship come home all the same.”

So she sat on the wall and waited for the last
