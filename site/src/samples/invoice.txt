Received: from scan.harborline.example (scan.harborline.example [10.20.0.12])
  by mailbox.harborline.example (Postfix) with ESMTP id 9C41E2A07
  for <accounts@harborline.example>; Tue, 5 Jan 2027 18:03:55 +0100 (CET)
Received: from mx1.harborline.example (10.20.0.4)
  by scan.harborline.example (10.20.0.12) with ESMTP id 77120-04;
  Tue, 5 Jan 2027 17:01:40 +0000
Received: from out-19.bulkpipe.example (out-19.bulkpipe.example [203.0.113.19])
  (using TLSv1.3 with cipher TLS_AES_256_GCM_SHA384 (256/256 bits))
  by mx1.harborline.example (Postfix) with ESMTPS id 4F2B81C33
  for <accounts@harborline.example>; Tue, 5 Jan 2027 18:03:48 +0100 (CET)
Received: from in3.postwagon.example ([10.8.1.3] helo=in3.postwagon.example)
  by queue7.postwagon.example with esmtp (Exim 4.98) id 1tUqPe-0004Xk-2B;
  Tue, 05 Jan 2027 00:02:16 -0800
Received: from mail.kaveri-paper.example (mail.kaveri-paper.example [198.51.100.25])
  by in3.postwagon.example with ESMTPSA id b7c1f09e;
  Tue, 05 Jan 2027 00:02:14 -0800 (PST)
Received: from billing-pc (unknown [192.168.4.31])
  by mail.kaveri-paper.example (Postfix) with ESMTPSA id 21D7A6F10;
  Tue, 5 Jan 2027 13:32:11 +0530 (IST)
Date: Tue, 5 Jan 2027 13:32:05 +0530
From: Meera Nair <billing@kaveri-paper.example>
To: accounts@harborline.example
Subject: =?UTF-8?Q?Invoice_2041_for_=E2=82=AC8,450,_due_today?=
Message-ID: <2041.7f3a@kaveri-paper.example>
