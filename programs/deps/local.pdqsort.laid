df48faf20002ae49bf3842f30132a9e2ac0da06ab291037340437256c21423a512223c68cdcb228246005c60b4dbafde
