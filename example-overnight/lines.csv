from,to,km
Paris,Lille,225
Paris,Lyon,430
Lyon,Marseille,320
Paris,Strasbourg,440
