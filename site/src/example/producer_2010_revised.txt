Revised for late returns, 2010 = 100
Jan 2016  130.4r
Feb 2016  131.2r
Mar 2016  131.3r
Apr 2016  132.6r
May 2016  132.6r
Jun 2016  133.2r
Jul 2016  134.7r
Aug 2016  134.8r
Sep 2016  134.9r
Oct 2016  135.6r
Nov 2016  135.5r
Dec 2016  135.2r
Jan 2017  135.2r
Feb 2017  135.3r
Mar 2017  135.2r
Apr 2017  135.3r
May 2017  135.2r
Jun 2017  134.2r
Jul 2017  133.1r
Aug 2017  132.3r
Sep 2017  132.1r
Oct 2017  131.4r
Nov 2017  130.1r
Dec 2017  129.0r
