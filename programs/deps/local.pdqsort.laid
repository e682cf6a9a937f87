90729854c3ef7dbcdfdbc2154a449f88ec72370eb99b74eafe1d0eb54a444a11adce51a4d0eb02f9ab8d1b0ea7906fb8
