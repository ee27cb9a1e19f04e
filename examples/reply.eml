From: Flo <flo@club.example>
Subject: Wanted

> Bad news: the tape drive eats every third backup.
I will take it anyway.
