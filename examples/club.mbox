From ann@club.example Tue Mar  4 09:00:00 1997
From: Ann <ann@club.example>
Date: Tue, 4 Mar 1997 09:00:00 +0000
Subject: Backups

Bad news: the tape drive eats every third backup.

From bob@club.example Wed Mar  5 09:00:00 1997
From: Bob <bob@club.example>
Date: Wed, 5 Mar 1997 09:00:00 +0000
Subject: Re: Backups

> Bad news: the tape drive eats every third backup.

Then we make two and skip one.

From cy@club.example Thu Mar  6 09:00:00 1997
From: Cy <cy@club.example>
Date: Thu, 6 Mar 1997 09:00:00 +0000
Subject: Re: Backups

> > Bad news: the tape drive eats every third backup.
>
> Then we make two and skip one.

It can count, Bob.

From di@club.example Fri Mar  7 09:00:00 1997
From: Di <di@club.example>
Date: Fri, 7 Mar 1997 09:00:00 +0000
Subject: Minutes

The committee noted this report:
| Bad news: the tape drive eats every third backup.

From ed@club.example Sat Mar  8 09:00:00 1997
From: Ed <ed@club.example>
Date: Sat, 8 Mar 1997 09:00:00 +0000
Subject: For sale

One tape drive, hungry.

