A New Start in the City

Last spring Alice O'Brien moved to New York for a job at Bank of America. She took a new flat on the
east bank of the river, with a new bed and approx. ten boxes of books. The job was new to her too.

NOTES FROM THE FIRST MONTH

In May she met Dr. Okafor, who had left NASA to write an iPhone app. "You may like it here," he said,
and she did. I went to see them in May as well, and I may go again in the fall. Brooklyn was warm.
