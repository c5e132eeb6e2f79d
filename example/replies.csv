id,sent,kind,to,cc,subject,answers,reference
R1,2026-12-02,acknowledgment,Ann Lee,,Pension delay,,
F1,2026-12-18,form,Bo Ray; Cy Diaz,,Wolf management plan,,
R2,2027-01-05,answer,Ann Lee <4 Elm St>,,Re: your pension delay,Why it was stopped,
R3,2027-01-06,answer,Ed Novak,,Building permit,,
