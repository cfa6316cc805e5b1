begin #2 pay on w1
read #2 pay on w1: payee = 1 from the store
read #2 pay on w1: balance[1] = 0 from the store
publish #2 pay on w1: balance[1] = 30
begin #4 share on w2
read #4 share on w2: staff = 0 from the store
publish #4 share on w2: would fail (line 16: division by zero)
begin #1 hire on w3
read #1 hire on w3: staff = 0 from the store
publish #1 hire on w3: payee = 2, staff = 3
invalidate #2 pay: it read payee = 1 from the store, but validation found payee = 2 from #1 hire
begin #3 audit on w2
pause #3 audit on w2: balance[1] has a warning from #2 pay
rerun #2 pay on w1: it read payee = 1 from the store, but validation found payee = 2 from #1 hire
read #2 pay on w1: payee = 2 from #1 hire
read #2 pay on w1: balance[2] = 0 from the store
publish #2 pay on w1: balance[2] = 30
resume #3 audit on w2
read #3 audit on w2: balance[1] = 0 from the store
publish #3 audit on w2: would abort (nothing was paid to 1)
apply #1 hire
apply #2 pay
abort #3 audit: nothing was paid to 1
invalidate #4 share: it read staff = 0 from the store, but validation found staff = 3 from #1 hire; its error is dropped (line 16: division by zero)
committed 3 of 4
rerun #4 share on w1: it read staff = 0 from the store, but validation found staff = 3 from #1 hire; its error is dropped (line 16: division by zero)
read #4 share on w1: staff = 3 from #1 hire
publish #4 share on w1: bonus = 20
apply #4 share
committed 4 of 4
batch payday: 3 applied, 1 aborted, 2 reruns, 1 pause
